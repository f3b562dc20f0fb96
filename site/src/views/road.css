.landscape {
  --horizon: 112px;
  --lane: 36px;
  overflow-x: auto;
  border: 1px solid var(--border);
  border-radius: 16px;
}

.scene {
  position: relative;
  min-width: calc(var(--places) * var(--stop-width));
  background:
    radial-gradient(circle at 78% 30px, light-dark(#ffe49a, #e9e6d2) 15px, transparent 16px),
    linear-gradient(light-dark(#cfe6ee, #141d30), light-dark(#fbf0d4, #2b3550) var(--horizon), transparent 0),
    light-dark(#dfe8c8, #1f2e25);
}

/* The road, with its dashed line. */
.scene::before {
  content: "";
  position: absolute;
  inset: var(--horizon) 0 auto;
  height: var(--lane);
  background:
    repeating-linear-gradient(90deg, #eadfbf 0 18px, transparent 0 36px) center / 100% 2px no-repeat,
    light-dark(#7d766c, #403e3b);
}

ol { position: relative; display: flex; margin: 0; padding: 0; list-style: none }
li { flex: 1 1 0; min-width: 0; margin: 0 }

button {
  display: grid;
  gap: 0;
  justify-items: center;
  width: 100%;
  padding: calc(var(--horizon) - 70px) 4px 8px;
  background: none;
  outline-offset: -4px;
}

.lane { height: var(--lane) }

.sign {
  display: grid;
  margin-top: 8px;
  padding: 4px 10px;
  border-radius: 8px;
  line-height: 1.3;
  text-align: center;
  overflow-wrap: anywhere;
}

.sign b { font-family: var(--font-heading) }
.sign small { color: inherit }
button:hover .sign { background: var(--wash) }
button[aria-pressed="true"] .sign { background: var(--paint); color: white }

.van {
  position: absolute;
  top: calc(var(--horizon) - 16px);
  left: calc((var(--position) + 0.5) / var(--places) * 100% - 60px);
  width: 94px;
  pointer-events: none;
}

@media (prefers-reduced-motion: no-preference) {
  .van { transition: left 1.1s ease-in-out }
  .landscape { scroll-behavior: smooth }
}
