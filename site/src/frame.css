.frame { --sunshine: 1; --overcast: 0; display: block; width: 100%; background: var(--sky); isolation: isolate; }
.scenery { transform-origin: 240px 110px; }
.soft { filter: blur(2px); }
.grade { fill: var(--grade); mix-blend-mode: multiply; transition: fill 0.8s; }

.lit-by-sun {
  --sky: linear-gradient(#3f95dc, #cdebf7 60%);
  --sun: #fffbe0; --clouds: #fff; --water: #2379ab; --far: #78a9a4; --land: #79ad4f; --wall: #fffaf0;
  --grade: #fffdf4;
}

.lit-by-cloud {
  --sky: linear-gradient(#8e9aa6, #ccd3d8 60%);
  --sunshine: 0.08; --overcast: 0.8;
  --sun: #fff; --clouds: #a4afb9; --water: #5d7684; --far: #8c9ca0; --land: #678365; --wall: #dfe3e4;
  --grade: #d2dce8;
}

.lit-by-golden {
  --sky: linear-gradient(#6a4c93, #f0735a 32%, #ffd27a 58%);
  --sun: #fff6c9; --clouds: #ffb08a; --water: #8a527a; --far: #a0607a; --land: #77672f; --wall: #ffdcae;
  --grade: #ffdcb4;
}

.lit-by-dusk {
  --sky: linear-gradient(#1a2358, #56498f 45%, #d9808a 60%);
  --sunshine: 0;
  --sun: #fff6c9; --clouds: #4b4a82; --water: #232b58; --far: #37396a; --land: #26363c; --wall: #9a9cc4;
  --grade: #a5a9d8;
}

.lit-by-lamp { --sky: #000; --grade: #ffe6c8; }
