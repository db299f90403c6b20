<svg xmlns="http://www.w3.org/2000/svg" width="1011" height="482" viewBox="0 0 1011 482">
<title>Bench 3</title>
<style>
text { font-family: "DejaVu Sans Mono", Menlo, Consolas, monospace; fill: #1e2733 }
.title { font-size: 20px; font-weight: bold }
.name { font-size: 14px }
.note { font-size: 11px; fill: #566273 }
.tag { font-size: 9px; font-weight: bold; fill: #fff; text-anchor: middle }
.alert { fill: #d11a1a; font-weight: bold }
.aside { fill: #808080 }
.strand { fill: none; stroke-width: 4 }
.broken { stroke-dasharray: 7 5 }
.stub { stroke-linecap: round }
.sheath { fill: #eef1f5; stroke: #c3cbd5 }
.box { fill: #fafbfc; stroke: #566273; stroke-width: 1.5 }
.socket { fill: #fff; stroke: #566273 }
.heading { font-weight: bold; text-anchor: middle }
.cross { fill: none; stroke: #d11a1a; stroke-width: 2.5; stroke-linecap: round }
.gray { stroke: #999999 }
.rule { stroke: #dde2e8 }
</style>
<rect width="1011" height="482" fill="#fff"/>
<text class="title" x="28" y="48">Bench 3</text>
<g transform="translate(28 64)">
<text class="name report alert" x="0" y="14">needs met: 0 of 1</text>
<text class="name report alert" x="0" y="34">20 server to switch: allow at server:eth0</text>
</g>
<g transform="translate(28 132)">
<text class="name hidden-count" x="0" y="14">1 network hidden</text>
</g>
<g transform="translate(28 180)">
<text class="name left-out-count" x="0" y="14">1 device left out</text>
</g>
<g transform="translate(28 228)">
<g class="cable"><title>switch:2 to server:eth0</title>
<path class="sheath" d="M84 33H136C152 33 168 33 184 33H491L491 59H184C168 59 152 59 136 59H84Z"/>
<path class="strand broken" stroke="#e07b00" d="M84 40H136C152 40 168 40 184 40H463"><title>20 storage</title></path>
<path class="cross" d="M469 36l8 8m0 -8l-8 8"/>
<path class="strand broken" stroke="#169350" d="M84 52H136C152 52 168 52 184 52H463"><title>30 spare</title></path>
<path class="cross gray" d="M469 48l8 8m0 -8l-8 8"/>
</g>
<g class="device">
<rect class="box" x="0" y="0" width="84" height="70" rx="9"/>
<text class="name heading" x="42" y="21">switch</text>
</g>
<g class="device">
<rect class="box" x="491" y="0" width="84" height="70" rx="9"/>
<text class="name heading" x="533" y="21">server</text>
</g>
<g class="port"><title>switch:2</title>
<rect class="socket" x="72" y="32" width="24" height="28" rx="4"/>
<rect x="74" y="35" width="20" height="10" rx="3" fill="#e07b00"/><text class="tag" x="84" y="43">20</text><rect x="74" y="47" width="20" height="10" rx="3" fill="#169350"/><text class="tag" x="84" y="55">30</text>
<text class="note" text-anchor="start" x="93" y="28">2</text></g>
<g class="port"><title>server:eth0</title>
<rect class="socket" x="479" y="32" width="24" height="28" rx="4"/>

<text class="note" text-anchor="end" x="482" y="28">eth0<tspan class="alert"> blocks 20; allow 20</tspan><tspan class="aside">; also blocks 30</tspan></text></g>
<g class="port"><title>server:eth1</title>
<path class="strand stub" stroke="#e07b00" d="M575 46H607"><title>20 storage</title></path>
<rect class="socket" x="563" y="38" width="24" height="16" rx="4"/>
<rect x="565" y="41" width="20" height="10" rx="3" fill="#e07b00"/><text class="tag" x="575" y="49">20</text>
<text class="note" text-anchor="start" x="584" y="34">eth1</text></g>
</g>
<g transform="translate(28 326)">
<path class="strand" stroke="#566273" d="M0 8h32"/><text class="note" x="40" y="12">both ports allow it</text>
<path class="strand broken" stroke="#566273" d="M192 8h20"/><path class="cross" d="M216 4l8 8m0 -8l-8 8"/><text class="note" x="232" y="12">blocked, and in a fix</text>
<path class="strand broken" stroke="#566273" d="M397 8h20"/><path class="cross gray" d="M421 4l8 8m0 -8l-8 8"/><text class="note" x="437" y="12">blocked, but in no fix</text>
<path class="strand" stroke="#566273" d="M609 8h32"/><path class="strand" stroke="#566273" d="M625 8v10"/><circle cx="625" cy="8" r="4.5" fill="#566273"/><text class="note" x="649" y="12">joined in a device</text>
<path class="strand stub" stroke="#566273" d="M806 8H824"/><rect class="socket" x="794" y="1" width="14" height="14" rx="4"/><text class="note" x="834" y="12">port with no cable</text>
</g>
<g transform="translate(28 370)">
<g class="entry"><path class="rule" d="M0 0H585"/>
<path class="strand" stroke="#e07b00" d="M0 13H48"/>
<rect x="14" y="8" width="20" height="10" rx="3" fill="#e07b00"/><text class="tag" x="24" y="16">20</text>
<text class="name" x="60" y="18">storage</text>
<text class="name alert" x="144" y="18">2 islands</text>
<text class="note" x="245" y="17">island 1: switch</text>
<text class="note" x="245" y="33">island 2: server</text>
<path class="cross" d="M246 41l8 8m0 -8l-8 8"/><text class="note" x="261" y="49">blocked at server:eth0, but allowed at switch:2</text>
</g>
<g class="entry"><path class="rule" d="M0 58H585"/>
<path class="strand" stroke="#169350" d="M0 71H48"/>
<rect x="14" y="66" width="20" height="10" rx="3" fill="#169350"/><text class="tag" x="24" y="74">30</text>
<text class="name" x="60" y="76">spare</text>
<text class="name" x="144" y="76">1 island</text>
<path class="cross gray" d="M246 67l8 8m0 -8l-8 8"/><text class="note" x="261" y="75">blocked at server:eth0, but allowed at switch:2</text>
</g>
</g>
</svg>
