import calls { CallError }
import site
import ./views/crates
import ./views/fortnight
import ./views/layout { Layout }
import ./views/loading
import ./views/records
import ./views/today

// There's often no signal on the road.
const config = site.Config { offline: site.Offline { files: ["icon.svg"] } }

view NotFound(error: CallError) at else in Layout {
  <title>"Not found"</title>
  <h1>{error.message}</h1>
  <p><a href="/">"Back to today's run"</a></p>
}
