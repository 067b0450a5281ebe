text { text-anchor: middle; }

.wall { fill: var(--facade); }
.trim { fill: color-mix(in srgb, var(--facade) 55%, #14102b); }
.scaffold { fill: none; stroke: #4a4773; stroke-width: 2; }

.neon {
  font: italic 700 36px var(--font-heading);
  fill: #fff6ea;
  filter: drop-shadow(0 0 2px var(--neon)) drop-shadow(0 0 9px var(--neon));
}

.window { fill: #221f47; stroke: color-mix(in srgb, var(--facade) 78%, white); stroke-width: 2; }
.window.lit { fill: #d9a95b; }

.wallpaper { fill: var(--wallpaper, #f4e2bd); }
.dado { fill: var(--carpet, #a8452f); opacity: 0.14; }
.carpet { fill: var(--carpet, #a8452f); }
.plaque { font: italic 700 13px var(--font-heading); fill: var(--carpet); }

[data-landing="0"] { --wallpaper: #f9dce0; --carpet: #a63657; }
[data-landing="1"] { --wallpaper: #d9ecd0; --carpet: #2c6b42; }
[data-landing="2"] { --wallpaper: #dedcf9; --carpet: #5143a8; }

.stairwell { fill: #4a3857; }
.arch { fill: #1d1630; }
.sign path { fill: #17794a; stroke: #c9f7dc; stroke-width: 1.5; stroke-linejoin: round; }
.sign text { font-size: 12.5px; font-weight: 800; fill: white; }
.handrail { fill: none; stroke: #c08a2e; stroke-width: 2; }
.pole { stroke: #4a3857; stroke-width: 5; }
.tread { stroke: #4a3857; stroke-width: 5; stroke-linecap: round; }

.doorway { fill: #e9b45f; stroke: #2b2140; stroke-width: 4; }
.awning { fill: #d9483b; }
