<svg xmlns="http://www.w3.org/2000/svg" width="794" height="541" viewBox="0 0 794 541" font-family="Helvetica, Arial, 'Liberation Sans', sans-serif">
<title>Recover the Match Scores</title>
<rect width="794" height="541" fill="#ffffff"/>
<text x="57" y="74" font-size="32" font-weight="bold" fill="#1d5c3c" text-anchor="start">The Key</text>
<text x="737" y="74" font-size="14" font-weight="normal" fill="#6b665e" text-anchor="end">No. 1</text>
<rect x="57" y="86" width="680" height="3" fill="#1d5c3c" stroke="none"/>
<rect x="57" y="104" width="680" height="18" fill="#1d5c3c" stroke="none"/>
<text x="380" y="117" font-size="12" font-weight="bold" fill="#ffffff" text-anchor="middle">v Elm</text>
<text x="618" y="117" font-size="12" font-weight="bold" fill="#ffffff" text-anchor="middle">v King&#39;s</text>
<text x="69" y="134" font-size="12" font-weight="bold" fill="#1e1c1a" text-anchor="start">Ash</text>
<text x="380" y="134" font-size="12" font-weight="normal" fill="#6b665e" text-anchor="middle">not played</text>
<text x="618" y="134" font-size="12" font-weight="normal" fill="#6b665e" text-anchor="middle">not played</text>
<rect x="57" y="138" width="680" height="16" fill="#eef2e8" stroke="none"/>
<text x="69" y="150" font-size="12" font-weight="bold" fill="#1e1c1a" text-anchor="start">Elm</text>
<text x="618" y="150" font-size="12" font-weight="normal" fill="#1e1c1a" text-anchor="middle">0 – 2</text>
<rect x="57" y="154" width="680" height="1" fill="#1d5c3c" stroke="none"/>
<rect x="57" y="164" width="680" height="18" fill="#1d5c3c" stroke="none"/>
<text x="295" y="177" font-size="12" font-weight="bold" fill="#ffffff" text-anchor="middle">P</text>
<text x="363" y="177" font-size="12" font-weight="bold" fill="#ffffff" text-anchor="middle">W</text>
<text x="431" y="177" font-size="12" font-weight="bold" fill="#ffffff" text-anchor="middle">D</text>
<text x="499" y="177" font-size="12" font-weight="bold" fill="#ffffff" text-anchor="middle">L</text>
<text x="567" y="177" font-size="12" font-weight="bold" fill="#ffffff" text-anchor="middle">F</text>
<text x="635" y="177" font-size="12" font-weight="bold" fill="#ffffff" text-anchor="middle">A</text>
<text x="703" y="177" font-size="12" font-weight="bold" fill="#ffffff" text-anchor="middle">Pts</text>
<text x="69" y="194" font-size="12" font-weight="bold" fill="#1e1c1a" text-anchor="start">Ash</text>
<text x="297" y="194" font-size="12" font-weight="normal" fill="#1e1c1a" text-anchor="middle">0*</text>
<text x="365" y="194" font-size="12" font-weight="normal" fill="#1e1c1a" text-anchor="middle">0*</text>
<text x="433" y="194" font-size="12" font-weight="normal" fill="#1e1c1a" text-anchor="middle">0*</text>
<text x="501" y="194" font-size="12" font-weight="normal" fill="#1e1c1a" text-anchor="middle">0*</text>
<text x="567" y="194" font-size="12" font-weight="normal" fill="#1e1c1a" text-anchor="middle">0</text>
<text x="637" y="194" font-size="12" font-weight="normal" fill="#1e1c1a" text-anchor="middle">0*</text>
<text x="705" y="194" font-size="12" font-weight="normal" fill="#1e1c1a" text-anchor="middle">0*</text>
<rect x="57" y="198" width="680" height="16" fill="#eef2e8" stroke="none"/>
<text x="69" y="210" font-size="12" font-weight="bold" fill="#1e1c1a" text-anchor="start">Elm</text>
<text x="295" y="210" font-size="12" font-weight="normal" fill="#1e1c1a" text-anchor="middle">1</text>
<text x="365" y="210" font-size="12" font-weight="normal" fill="#1e1c1a" text-anchor="middle">0*</text>
<text x="433" y="210" font-size="12" font-weight="normal" fill="#1e1c1a" text-anchor="middle">0*</text>
<text x="499" y="210" font-size="12" font-weight="normal" fill="#1e1c1a" text-anchor="middle">1</text>
<text x="567" y="210" font-size="12" font-weight="normal" fill="#1e1c1a" text-anchor="middle">0</text>
<text x="637" y="210" font-size="12" font-weight="normal" fill="#1e1c1a" text-anchor="middle">2*</text>
<text x="705" y="210" font-size="12" font-weight="normal" fill="#1e1c1a" text-anchor="middle">0*</text>
<text x="69" y="226" font-size="12" font-weight="bold" fill="#1e1c1a" text-anchor="start">King&#39;s</text>
<text x="295" y="226" font-size="12" font-weight="normal" fill="#1e1c1a" text-anchor="middle">1</text>
<text x="365" y="226" font-size="12" font-weight="normal" fill="#1e1c1a" text-anchor="middle">1*</text>
<text x="433" y="226" font-size="12" font-weight="normal" fill="#1e1c1a" text-anchor="middle">0*</text>
<text x="501" y="226" font-size="12" font-weight="normal" fill="#1e1c1a" text-anchor="middle">0*</text>
<text x="567" y="226" font-size="12" font-weight="normal" fill="#1e1c1a" text-anchor="middle">2</text>
<text x="637" y="226" font-size="12" font-weight="normal" fill="#1e1c1a" text-anchor="middle">0*</text>
<text x="705" y="226" font-size="12" font-weight="normal" fill="#1e1c1a" text-anchor="middle">3*</text>
<rect x="57" y="230" width="680" height="1" fill="#1d5c3c" stroke="none"/>
<text x="57" y="245" font-size="12" font-weight="normal" fill="#1e1c1a" text-anchor="start">* smudged in the puzzle</text>
<text x="737" y="245" font-size="12" font-weight="normal" fill="#6b665e" text-anchor="end">P played  ·  W won  ·  D drawn  ·  L lost  ·  F goals scored  ·  A goals conceded  ·  Pts points</text>
<text x="57" y="272" font-size="18" font-weight="bold" fill="#1d5c3c" text-anchor="start">How to get there</text>
<text x="737" y="272" font-size="12" font-weight="normal" fill="#6b665e" text-anchor="end">A number in brackets points to an earlier step.</text>
<text x="74" y="307" font-size="12" font-weight="bold" fill="#1d5c3c" text-anchor="end">1.</text>
<text x="81" y="307" font-size="12" font-weight="bold" fill="#1e1c1a" text-anchor="start">Ash’s goals scored</text>
<text x="81" y="323" font-size="12" font-weight="normal" fill="#1e1c1a" text-anchor="start">Ash scored no goals. So they didn’t score against Elm.</text>
<text x="74" y="348" font-size="12" font-weight="bold" fill="#1d5c3c" text-anchor="end">2.</text>
<text x="81" y="348" font-size="12" font-weight="bold" fill="#1e1c1a" text-anchor="start">Elm’s row</text>
<text x="81" y="364" font-size="12" font-weight="normal" fill="#1e1c1a" text-anchor="start">Elm played 1 game and lost 1 game. So they drew no</text>
<text x="81" y="380" font-size="12" font-weight="normal" fill="#1e1c1a" text-anchor="start">games.</text>
<text x="74" y="405" font-size="12" font-weight="bold" fill="#1d5c3c" text-anchor="end">3.</text>
<text x="81" y="405" font-size="12" font-weight="bold" fill="#1e1c1a" text-anchor="start">Elm’s losses</text>
<text x="81" y="421" font-size="12" font-weight="normal" fill="#1e1c1a" text-anchor="start">Elm lost 1 game in all and conceded nothing to</text>
<text x="81" y="437" font-size="12" font-weight="normal" fill="#1e1c1a" text-anchor="start">Ash [1]. So they lost to King&#39;s.</text>
<text x="74" y="462" font-size="12" font-weight="bold" fill="#1d5c3c" text-anchor="end">4.</text>
<text x="81" y="462" font-size="12" font-weight="bold" fill="#1e1c1a" text-anchor="start">Elm’s draws</text>
<text x="81" y="478" font-size="12" font-weight="normal" fill="#1e1c1a" text-anchor="start">Elm drew no games [2]. So they didn’t draw with Ash.</text>
<text x="426" y="307" font-size="12" font-weight="bold" fill="#1d5c3c" text-anchor="end">5.</text>
<text x="433" y="307" font-size="12" font-weight="bold" fill="#1e1c1a" text-anchor="start">Elm’s goals scored</text>
<text x="433" y="323" font-size="12" font-weight="normal" fill="#1e1c1a" text-anchor="start">Elm scored no goals. So they didn’t score against Ash</text>
<text x="433" y="339" font-size="12" font-weight="normal" fill="#1e1c1a" text-anchor="start">or King&#39;s.</text>
<text x="433" y="355" font-size="12" font-weight="bold" fill="#1d5c3c" text-anchor="start">→ Ash v Elm not played [1, 4]</text>
<text x="426" y="380" font-size="12" font-weight="bold" fill="#1d5c3c" text-anchor="end">6.</text>
<text x="433" y="380" font-size="12" font-weight="bold" fill="#1e1c1a" text-anchor="start">King&#39;s games</text>
<text x="433" y="396" font-size="12" font-weight="normal" fill="#1e1c1a" text-anchor="start">King&#39;s played 1 game in all and beat Elm [3]. So they</text>
<text x="433" y="412" font-size="12" font-weight="normal" fill="#1e1c1a" text-anchor="start">didn’t play Ash.</text>
<text x="433" y="428" font-size="12" font-weight="bold" fill="#1d5c3c" text-anchor="start">→ Ash v King&#39;s not played</text>
<text x="426" y="453" font-size="12" font-weight="bold" fill="#1d5c3c" text-anchor="end">7.</text>
<text x="433" y="453" font-size="12" font-weight="bold" fill="#1e1c1a" text-anchor="start">King&#39;s goals scored</text>
<text x="433" y="469" font-size="12" font-weight="normal" fill="#1e1c1a" text-anchor="start">King&#39;s scored 2 goals in all and didn’t play Ash [6]. So</text>
<text x="433" y="485" font-size="12" font-weight="normal" fill="#1e1c1a" text-anchor="start">they scored 2 against Elm.</text>
<text x="433" y="501" font-size="12" font-weight="bold" fill="#1d5c3c" text-anchor="start">→ Elm 0–2 King&#39;s [5]</text>
</svg>
