.crates { display: grid; grid-template-columns: repeat(auto-fill, minmax(min(15rem, 45%), 1fr)); gap: 1rem 1.25rem }
.crate { min-width: 0; margin: 0 }

.crate, .shelf {
  --wood: light-dark(#dcb681, #80623d);
  --dark-wood: light-dark(#b88c55, #5e4629);
  --shadow: light-dark(#7d5a33, #33261a);
}

.inside {
  display: flex;
  align-items: end;
  gap: 2px;
  height: 150px;
  padding-inline: 14px;
  overflow: auto hidden;
  background: linear-gradient(transparent 70%, var(--dark-wood) 0 75%, var(--shadow) 0);
}

figcaption {
  display: grid;
  place-items: center;
  min-height: 78px;
  padding: 8px 18px;
  border-radius: 0 0 5px 5px;
  background:
    linear-gradient(90deg, var(--dark-wood) 14px, transparent 0 calc(100% - 14px), var(--dark-wood) 0),
    repeating-linear-gradient(var(--wood) 0 24px, var(--shadow) 0 27px);
}

.nameplate {
  display: grid;
  padding: 4px 12px;
  border-radius: 4px;
  background: var(--paint);
  box-shadow: 0 1px 3px #0006;
  color: white;
  line-height: 1.25;
  text-align: center;
  overflow-wrap: anywhere;
}

.nameplate b { font-family: var(--font-heading) }
.nameplate small { color: inherit }

.shelf {
  display: grid;
  grid-template-columns: repeat(auto-fill, 38px);
  grid-auto-rows: 152px;
  align-items: end;
  gap: 10px 2px;
  min-height: 5rem;
  padding-inline: 8px;
  border: 10px solid var(--wood);
  border-radius: 6px;
  background: repeating-linear-gradient(var(--shadow) 0 152px, var(--wood) 0 162px);
}

.spine {
  display: grid;
  flex: none;
  place-content: center;
  width: 38px;
  padding: 12px 0;
  border-radius: 4px 4px 0 0;
  background:
    linear-gradient(transparent 6px, #f3d98c 0 8px, transparent 0),
    linear-gradient(90deg, #0003, #fff2 30%, transparent 60%, #0003),
    var(--paint);
  color: white;
  transition: translate 0.15s;
}

.spine:hover { translate: 0 -5px }

.spine span {
  max-width: 2.2em;
  max-height: 96px;
  overflow: hidden;
  font: 600 0.85rem / 1.1 var(--font-heading);
  text-align: center;
  writing-mode: vertical-rl;
}
