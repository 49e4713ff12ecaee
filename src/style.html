<style>
  text { font: 13px Helvetica, Arial, sans-serif; fill: #22272e }
  .title { font-size: 22px; font-weight: bold }
  .note, .heading { fill: #57606a }
  .right { text-anchor: end }
  .rule { stroke: #d0d7de }
  .example { fill: #eaeef2; stroke: #22272e }
  .label { font-size: 11px; text-anchor: middle }
  .faint { fill: #656d76; font-style: italic }
  .line { stroke: #8b949e; stroke-width: 1.5 }
  .tick { stroke: #22272e; stroke-width: 1.6 }
  .slice { stroke: white; stroke-width: 0.6; stroke-linejoin: round }
  .outline { fill: none; stroke: #22272e; stroke-width: 1 }
  .ring { fill: white; stroke: #d1103a; stroke-width: 2.6 }
  .diamond { fill: white; stroke: #22272e; stroke-width: 1.3 }
</style>
