<pattern id="paving" width="1.5" height="1.5" patternUnits="userSpaceOnUse">
  <rect width="1.5" height="1.5" fill="#d9cbb2"/>
  <path d="M0 0H1.5V1.5H0Z" fill="none" stroke="#c9b99d" stroke-width="0.06"/>
</pattern>
<g id="scooter">
  <rect x="-0.68" y="-0.22" width="1.36" height="0.62" rx="0.3" fill="#000" opacity="0.22"/>
  <rect x="-0.79" y="-0.07" width="1.58" height="0.14" rx="0.07" fill="#17181c"/>
  <path d="M-0.7 -0.13Q-0.5 -0.3 -0.1 -0.25L0.34 -0.28Q0.68 -0.2 0.7 0Q0.68 0.2 0.34 0.28L-0.1 0.25Q-0.5 0.3 -0.7 0.13Z"/>
  <rect x="-0.6" y="-0.14" width="0.6" height="0.28" rx="0.13" fill="#2a2523"/>
  <path d="M0.34 -0.4Q0.44 0 0.34 0.4" fill="none" stroke="#17181c" stroke-width="0.07" stroke-linecap="round"/>
  <ellipse cx="0.64" rx="0.06" ry="0.1" fill="#fff6c4"/>
  <rect x="-0.73" y="-0.09" width="0.06" height="0.18" fill="#ff3b30"/>
</g>
<g id="rider">
  <path d="M0.33 -0.35L-0.1 -0.29V0.29L0.33 0.35" fill="none" stroke-width="0.13" stroke-linecap="round" stroke-linejoin="round"/>
  <ellipse cx="-0.14" rx="0.09" ry="0.27" stroke-width="0.18" fill="none"/>
  <circle cx="-0.04" r="0.18" stroke="#17181c" stroke-width="0.03"/>
</g>
<g id="walker">
  <circle r="0.95" fill="#fbe9b0" stroke="#6b4a1b" stroke-width="0.1"/>
  <circle r="0.55" fill="none" stroke="#d2ab5c" stroke-width="0.1"/>
  <circle r="0.16" fill="#a9792c"/>
</g>
