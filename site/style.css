@import "stet/look";

@palette { color: #ffd84d; gray: cool }

body { margin: 0; background: #05030b; overflow: hidden }

main {
  position: fixed;
  inset: 0;
  overflow: hidden;
  color: #f4f1ff;
}

canvas { position: absolute; inset: 0; width: 100%; height: 100% }
