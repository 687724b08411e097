<style>
  svg { font-family: "Helvetica Neue", Arial, "PingFang SC", "Microsoft YaHei", "Noto Sans CJK SC", sans-serif; font-size: 13px }
  text { fill: #22262b }
  .title { font-size: 26px; font-weight: bold }
  .faint { fill: #646b73 }
  .warning { fill: #b32430 }
  .rule { fill: none; stroke: #646b73 }
  .guide { stroke: #22262b; stroke-opacity: 0.2 }
  .sensor { fill: #22262b }
  .rejected { fill: #fff; stroke: #d01c1c; stroke-width: 2 }
  .heading { font-size: 20px; font-weight: bold }
  .name { font-size: 15px; font-weight: bold }
  .badge circle { fill: #22262b; stroke: #fff; stroke-width: 1.5 }
  .badge text { fill: #fff; font-size: 14px; font-weight: bold; text-anchor: middle }
  .blocked { fill: url(#dots); stroke: #8a3ffc; stroke-width: 1.5 }
  .outline { fill: none; stroke: #22262b; stroke-width: 1.2; stroke-linecap: square }
  .tail { fill: none; stroke: #0b7fe0; stroke-width: 3; stroke-linejoin: round; stroke-linecap: round }
  .cause { fill: #22262b; stroke: #fff; stroke-width: 1.2 }
  .halo { fill: none; stroke: #fff; stroke-width: 3; stroke-opacity: 0.65 }
  .journey { fill: none; stroke: #3d5560; stroke-width: 1 }
  .guessed { stroke-dasharray: 2 3 }
  .worst .halo { stroke-width: 5.5; stroke-opacity: 1 }
  .worst .journey { stroke: #00796b; stroke-width: 2.5 }
  .arrival { fill: #3d5560; font-size: 11px; text-anchor: middle }
</style>
