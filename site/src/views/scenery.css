.hills { position: absolute; inset: 0 0 auto; width: 100%; height: var(--horizon) }
.far { fill: light-dark(#b9d2bd, #263b40) }
.near { fill: light-dark(#98bd8c, #2a4538) }

.hamlet { display: block; width: 120px; height: 70px }
.wall { fill: light-dark(#fdf8ea, #a9a392) }
.roof { fill: var(--paint) }
.window { fill: light-dark(#6d8794, #ffd873) }
.leaves { fill: light-dark(#467a55, #3d6b4e) }
.trunk { fill: #6b4f37 }

.washout { display: block; width: 100px; height: 44px; margin-top: -8px }
