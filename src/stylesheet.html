<style>
text { font-family: "DejaVu Sans Mono", Menlo, Consolas, monospace; fill: #1e2733 }
.title { font-size: 20px; font-weight: bold }
.name { font-size: 14px }
.note { font-size: 11px; fill: #566273 }
.tag { font-size: 9px; font-weight: bold; fill: #fff; text-anchor: middle }
.alert { fill: #d11a1a; font-weight: bold }
.aside { fill: #808080 }
.strand { fill: none; stroke-width: 4 }
.broken { stroke-dasharray: 7 5 }
.stub { stroke-linecap: round }
.sheath { fill: #eef1f5; stroke: #c3cbd5 }
.box { fill: #fafbfc; stroke: #566273; stroke-width: 1.5 }
.socket { fill: #fff; stroke: #566273 }
.heading { font-weight: bold; text-anchor: middle }
.cross { fill: none; stroke: #d11a1a; stroke-width: 2.5; stroke-linecap: round }
.gray { stroke: #999999 }
.rule { stroke: #dde2e8 }
</style>
