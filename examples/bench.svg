<svg xmlns="http://www.w3.org/2000/svg" width="1011" height="482" viewBox="0 0 1011 482">
<title>Bench 3</title>
<style>
text { font-family: "DejaVu Sans Mono", Menlo, Consolas, monospace; fill: #1e2733 }
.title { font-size: 20px; font-weight: bold }
.name { font-size: 14px }
.note { font-size: 11px; fill: #566273 }
.tag { font-size: 9px; font-weight: bold; fill: #fff; text-anchor: middle }
.alert { fill: #d11a1a; font-weight: bold }
.aside { fill: #808080 }
.strand { fill: none; stroke-width: 4 }
.broken { stroke-dasharray: 7 5 }
.stub { stroke-linecap: round }
.sheath { fill: #eef1f5; stroke: #c3cbd5 }
.box { fill: #fafbfc; stroke: #566273; stroke-width: 1.5 }
.socket { fill: #fff; stroke: #566273 }
.heading { font-weight: bold; text-anchor: middle }
.cross { fill: none; stroke: #d11a1a; stroke-width: 2.5; stroke-linecap: round }
.gray { stroke: #999999 }
.rule { stroke: #dde2e8 }
</style>
<rect width="1011" height="482" fill="#fff"/>
<text class="title" x="28" y="48">Bench 3</text>
<g transform="translate(28 64)">
<text class="name report alert" x="0" y="14">needs met: 2 of 3</text>
<text class="name report alert" x="0" y="34">20 server to nas: allow at server:eth0</text>
</g>
<g transform="translate(28 132)">
<g class="cable"><title>switch:2 to server:eth0</title>
<path class="sheath" d="M336 56H388C404 56 420 33 436 33H636L636 59H436C420 59 404 82 388 82H336Z"/>
<path class="strand" stroke="#1f6fd0" d="M336 63H388C404 63 420 40 436 40H636"><title>10 management</title></path>
<path class="strand broken" stroke="#e07b00" d="M336 75H388C404 75 420 52 436 52H608"><title>20 storage</title></path>
<path class="cross" d="M614 48l8 8m0 -8l-8 8"/>
</g>
<g class="cable"><title>switch:3 to nas:eth0</title>
<path class="sheath" d="M336 106H388C404 106 420 129 436 129H636L636 155H436C420 155 404 132 388 132H336Z"/>
<path class="strand" stroke="#e07b00" d="M336 113H388C404 113 420 136 436 136H636"><title>20 storage</title></path>
<path class="strand" stroke="#1f6fd0" d="M336 125H388C404 125 420 148 436 148H636"><title>10 management</title></path>
</g>
<g class="cable"><title>laptop:eth0 to switch:1</title>
<path class="sheath" d="M84 87H149C165 87 181 87 197 87H249L249 101H197C181 101 165 101 149 101H84Z"/>
<path class="strand" stroke="#1f6fd0" d="M84 94H149C165 94 181 94 197 94H249"><title>10 management</title></path>
</g>
<g class="device">
<rect class="box" x="0" y="54" width="84" height="58" rx="9"/>
<text class="name heading" x="42" y="75">laptop</text>
</g>
<g class="device">
<rect class="box" x="249" y="23" width="87" height="120" rx="9"/>
<text class="name heading" x="292" y="44">switch</text>
<path class="strand" stroke="#1f6fd0" d="M304 63V120Q304 125 309 125H336M249 94H270C277 94 286 63 293 63H336"><title>10 management</title></path>
<circle cx="304" cy="63" r="4.5" fill="#1f6fd0"/><path class="strand" stroke="#e07b00" d="M336 75H320Q315 75 315 80V108Q315 113 320 113H336"><title>20 storage</title></path>
</g>
<g class="device">
<rect class="box" x="636" y="0" width="84" height="70" rx="9"/>
<text class="name heading" x="678" y="21">server</text>
</g>
<g class="device">
<rect class="box" x="636" y="96" width="60" height="70" rx="9"/>
<text class="name heading" x="666" y="117">nas</text>
</g>
<g class="port"><title>laptop:eth0</title>
<rect class="socket" x="72" y="86" width="24" height="16" rx="4"/>
<rect x="74" y="89" width="20" height="10" rx="3" fill="#1f6fd0"/><text class="tag" x="84" y="97">10</text>
<text class="note" text-anchor="start" x="93" y="82">eth0</text></g>
<g class="port"><title>switch:1</title>
<rect class="socket" x="237" y="86" width="24" height="16" rx="4"/>
<rect x="239" y="89" width="20" height="10" rx="3" fill="#1f6fd0"/><text class="tag" x="249" y="97">10</text>
<text class="note" text-anchor="end" x="240" y="82">1</text></g>
<g class="port"><title>switch:2</title>
<rect class="socket" x="324" y="55" width="24" height="28" rx="4"/>
<rect x="326" y="58" width="20" height="10" rx="3" fill="#1f6fd0"/><text class="tag" x="336" y="66">10</text><rect x="326" y="70" width="20" height="10" rx="3" fill="#e07b00"/><text class="tag" x="336" y="78">20</text>
<text class="note" text-anchor="start" x="345" y="51">2</text></g>
<g class="port"><title>switch:3</title>
<rect class="socket" x="324" y="105" width="24" height="28" rx="4"/>
<rect x="326" y="108" width="20" height="10" rx="3" fill="#e07b00"/><text class="tag" x="336" y="116">20</text><rect x="326" y="120" width="20" height="10" rx="3" fill="#1f6fd0"/><text class="tag" x="336" y="128">10</text>
<text class="note" text-anchor="start" x="345" y="101">3</text></g>
<g class="port"><title>server:eth0</title>
<rect class="socket" x="624" y="32" width="24" height="28" rx="4"/>
<rect x="626" y="35" width="20" height="10" rx="3" fill="#1f6fd0"/><text class="tag" x="636" y="43">10</text>
<text class="note" text-anchor="end" x="627" y="28">eth0<tspan class="alert"> blocks 20; allow 20</tspan></text></g>
<g class="port"><title>server:eth1</title>
<path class="strand stub" stroke="#e07b00" d="M720 46H752"><title>20 storage</title></path>
<rect class="socket" x="708" y="38" width="24" height="16" rx="4"/>
<rect x="710" y="41" width="20" height="10" rx="3" fill="#e07b00"/><text class="tag" x="720" y="49">20</text>
<text class="note" text-anchor="start" x="729" y="34">eth1</text></g>
<g class="port"><title>nas:eth0</title>
<rect class="socket" x="624" y="128" width="24" height="28" rx="4"/>
<rect x="626" y="131" width="20" height="10" rx="3" fill="#e07b00"/><text class="tag" x="636" y="139">20</text><rect x="626" y="143" width="20" height="10" rx="3" fill="#1f6fd0"/><text class="tag" x="636" y="151">10</text>
<text class="note" text-anchor="end" x="627" y="124">eth0</text></g>
</g>
<g transform="translate(28 326)">
<path class="strand" stroke="#566273" d="M0 8h32"/><text class="note" x="40" y="12">both ports allow it</text>
<path class="strand broken" stroke="#566273" d="M192 8h20"/><path class="cross" d="M216 4l8 8m0 -8l-8 8"/><text class="note" x="232" y="12">blocked, and in a fix</text>
<path class="strand broken" stroke="#566273" d="M397 8h20"/><path class="cross gray" d="M421 4l8 8m0 -8l-8 8"/><text class="note" x="437" y="12">blocked, but in no fix</text>
<path class="strand" stroke="#566273" d="M609 8h32"/><path class="strand" stroke="#566273" d="M625 8v10"/><circle cx="625" cy="8" r="4.5" fill="#566273"/><text class="note" x="649" y="12">joined in a device</text>
<path class="strand stub" stroke="#566273" d="M806 8H824"/><rect class="socket" x="794" y="1" width="14" height="14" rx="4"/><text class="note" x="834" y="12">port with no cable</text>
</g>
<g transform="translate(28 370)">
<g class="entry"><path class="rule" d="M0 0H611"/>
<path class="strand" stroke="#1f6fd0" d="M0 13H48"/>
<rect x="14" y="8" width="20" height="10" rx="3" fill="#1f6fd0"/><text class="tag" x="24" y="16">10</text>
<text class="name" x="60" y="18">management</text>
<text class="name" x="170" y="18">1 island</text>
</g>
<g class="entry"><path class="rule" d="M0 26H611"/>
<path class="strand" stroke="#e07b00" d="M0 39H48"/>
<rect x="14" y="34" width="20" height="10" rx="3" fill="#e07b00"/><text class="tag" x="24" y="42">20</text>
<text class="name" x="60" y="44">storage</text>
<text class="name alert" x="170" y="44">2 islands</text>
<text class="note" x="271" y="43">island 1: switch, nas</text>
<text class="note" x="271" y="59">island 2: server</text>
<path class="cross" d="M272 67l8 8m0 -8l-8 8"/><text class="note" x="287" y="75">blocked at server:eth0, but allowed at switch:2</text>
</g>
</g>
</svg>
