<g stroke="#171c20" stroke-width="2.2">
<ellipse cx="74" cy="143" rx="46" ry="5" fill="#11161a" stroke="none" opacity="0.55"/>
<path d="M3 52h14M2 68h18M6 84h13" stroke="#f7f4ea" stroke-width="2" opacity="0.7"/>
<path d="M47 122l-9 10l-11 -3M92 116l12 10l-1 12" fill="none" stroke="#d9dee2" stroke-width="4.5"/>
<path d="M29 125q-9 1 -10 13q6 2 10 -6zM99 135q12 -4 19 3q-4 5 -19 3z" fill="#ffd95e"/>
<g transform="rotate(-9 75 85)">
<path d="M31 48q9 32 -2 60q-2 14 9 14h72q9 0 8 -6q-1 -5 -11 -5h-44q-12 0 -11 -14l3 -47z" fill="#e2483d"/>
<path d="M89 54v14" stroke="#d9dee2" stroke-width="5"/>
<path d="M63 75q4 -13 13 -6q5 -9 13 -3q9 -7 14 2q11 -5 13 7z" fill="#fff3cf"/>
<path d="M117 83q13 -1 10 10q-2 7 -14 6" fill="none" stroke="#c3ccd3" stroke-width="3.5"/>
<path d="M60 75h59q1 29 -19 33l2 4h-25l2 -4q-20 -4 -19 -33z" fill="#ccd5db"/>
<path d="M67 83q1 13 10 18" fill="none" stroke="white" stroke-width="3"/>
<path d="M58 75h63" stroke="#eef2f4" stroke-width="4"/>
<path d="M96 73h14q1 17 -4 17t-4 -8q-6 2 -6 -9z" fill="#fff3cf" stroke="none"/>
<rect x="112" y="29" width="12" height="14" rx="4" fill="#d9dee2"/>
<rect x="79" y="48" width="20" height="10" rx="3" fill="#d9dee2"/>
<path d="M24 37q0 -23 38 -24q54 -1 54 22q0 18 -20 18h-58q-14 0 -14 -16z" fill="#f0564a"/>
<path d="M26 44h87" stroke="#eef2f4" stroke-width="3.5"/>
<path d="M34 29q7 -8 26 -9" fill="none" stroke="#ffb3ab" stroke-width="3.5"/>
<circle cx="42" cy="60" r="4.5" fill="#d9dee2"/>
<circle cx="101" cy="25" r="8" fill="white"/>
<circle cx="87" cy="27" r="9" fill="white"/>
<path d="M90 27h0M104 25h0" stroke-width="7"/>
</g>
<g fill="#fff3cf" stroke="none">
<circle cx="129" cy="55" r="3.6"/><circle cx="136" cy="44" r="2.2"/><circle cx="135" cy="66" r="2"/><circle cx="60" cy="68" r="2"/>
</g>
</g>
