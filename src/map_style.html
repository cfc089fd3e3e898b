<style>
  body { max-width: 900px; margin: 1em auto; font-family: sans-serif; color: #263238; }
  h1 { font-size: 1.4em; }
  svg { border: 3px solid #263238; box-sizing: border-box; }
  line { stroke: #263238; stroke-width: 3; stroke-linecap: square; }
  .block { stroke: white; stroke-width: 2; }
  .name { font-size: 12px; fill: #546e7a; }
  .coming { font-size: 9px; fill: #263238; }
  .pupils { font-size: 16px; fill: #263238; text-anchor: middle; }
  .school { fill: #263238; }
  .crowded { fill: #c62828; }
  .roll { font-size: 13px; fill: white; text-anchor: middle; }
</style>
