.cow {
  --line: #2e2620;
  --face: var(--hide);
  --blaze: transparent;
  --muzzle: #e7b1a5;
  stroke-linejoin: round;
  stroke-linecap: round;
  stroke-width: 1.1;
}

.coat-holstein { --hide: #fbf8f1; --patch: #33302f; --face: #3d3937; --blaze: #fbf8f1; }
.coat-ayrshire { --hide: #fbf5ea; --patch: #9a4524; --face: #9a4524; --blaze: #fbf5ea; }
.coat-guernsey { --hide: #dc9d55; --patch: #fbf3e2; --blaze: #fbf3e2; }
.coat-jersey { --hide: #c99a63; --face: #a97c4d; --muzzle: #5b4a42; }
.coat-swiss { --hide: #a6957f; --face: #93826d; --muzzle: #e9e1d2; }
.coat-belted { --hide: #5c5755; --patch: #fbf8f1; --muzzle: #9a8f8b; }

.shadow { fill: #3a2c14; opacity: 0.1; }
.prints { fill: #6b5634; opacity: 0.4; }
.prints.marked { fill: var(--sore); opacity: 0.9; }

.body, .limb, .skull, .ear, .muzzle, .udder, .switch, .hoof { stroke: var(--line); }
.body, .limb, .muscle { fill: var(--hide); }
.far .limb { fill: color-mix(in srgb, var(--hide) 62%, #2b2016); }
.patch { fill: var(--patch); }
.crease { fill: none; stroke: var(--line); }
.crease.faint { opacity: 0.3; }
.hoof { fill: #2e2620; }
.leg.marked .hoof { fill: var(--sore); }
.leg.marked { filter: drop-shadow(0 0 1.2px var(--sore)) drop-shadow(0 0 2px var(--sore)); }

.tail-edge { fill: none; stroke: var(--line); stroke-width: 5.4; }
.tail { fill: none; stroke: var(--hide); stroke-width: 3.2; }
.switch { fill: var(--face); }
.udder, .inner-ear { fill: #eeb7ab; }

.skull, .ear { fill: var(--face); }
.blaze { fill: var(--blaze); }
.muzzle { fill: var(--muzzle); }
.feature { fill: none; stroke: var(--line); }
.eye { fill: #17110d; stroke: #fff5; stroke-width: 0.8; }
.tag { fill: #f6c928; stroke: #8d6f05; stroke-width: 0.5; }
