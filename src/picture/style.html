<style>
  svg { font-family: "Helvetica Neue", Arial, "PingFang SC", "Microsoft YaHei", "Noto Sans CJK SC", sans-serif; font-size: 13px }
  text { fill: #22262b }
  .title { font-size: 26px; font-weight: bold }
  .faint { fill: #646b73 }
  .rule { fill: none; stroke: #646b73 }
  .guide { stroke: #22262b; stroke-opacity: 0.2 }
  .sensor { fill: #22262b }
  .rejected { fill: #fff; stroke: #d01c1c; stroke-width: 2 }
</style>
