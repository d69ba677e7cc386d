<defs>
<filter id="stone" x="0" y="0" width="1" height="1">
<feTurbulence type="fractalNoise" baseFrequency="0.0007 0.002" numOctaves="5" seed="4"/>
<feColorMatrix values="0 0 0 0 0.75  0 0 0 0 0.82  0 0 0 0 0.88  0.2 0 0 0 -0.07"/>
</filter>
<filter id="chalk" filterUnits="userSpaceOnUse" x="0" y="0" width="100%" height="100%">
<feTurbulence type="fractalNoise" baseFrequency="0.06" numOctaves="2" seed="9"/>
<feColorMatrix values="0 0 0 0 0  0 0 0 0 0  0 0 0 0 0  3.2 0 0 0 -0.7"/>
<feComposite in="SourceGraphic" operator="in"/>
</filter>
<radialGradient id="flour">
<stop stop-color="white" stop-opacity="0.5"/>
<stop offset="0.5" stop-color="white" stop-opacity="0.2"/>
<stop offset="1" stop-color="white" stop-opacity="0"/>
</radialGradient>
</defs>
