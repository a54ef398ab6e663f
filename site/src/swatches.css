.swatch { display: inline-block; flex: none; width: 14px; height: 14px; border-radius: 2px; box-shadow: inset 0 0 0 1px rgb(0 0 0 / 0.25); vertical-align: -2px; }
.raw { border-radius: 55% 45% 40% 50%; }
