<style>
  text { font-family: Helvetica, Arial, sans-serif; fill: #22303c; }
  .backbone { fill: none; stroke: #55636f; stroke-width: 2; stroke-linejoin: round; }
  .rung { stroke: #22303c; stroke-width: 3; }
  .letter circle { fill: #e4e7ea; stroke: #55636f; stroke-width: 1; }
  .letter text { font-size: 13px; font-weight: bold; text-anchor: middle; }
  .A circle { fill: #b5e3b0; }
  .C circle { fill: #b3d4f5; }
  .G circle { fill: #ffdf8e; }
  .U circle, .T circle { fill: #f9bfb7; }
  .interlocked circle { stroke: #8e2fc4; stroke-width: 2.2; }
  .hairpin { fill: #fdf0d8; }
  .bulge { fill: #fbdfec; }
  .interior { fill: #dff3e4; }
  .branching { fill: #e2ecfa; }
  .overlap { fill: #ff7468; }
  .key { stroke: #55636f; stroke-width: 1; }
  .arc { fill: none; stroke: #8e2fc4; stroke-width: 1.2; }
  .tick { stroke: #55636f; stroke-width: 1; }
  .number { font-size: 11px; text-anchor: middle; stroke: white; stroke-width: 2.5; paint-order: stroke; }
  .title { font-size: 20px; font-weight: bold; }
  .caption { font-size: 13px; }
</style>
