<defs>
  <g id="eyes" fill="#1d1712" stroke="none">
    <circle cx="-4" cy="-44" r="1.5"/><circle cx="4" cy="-44" r="1.5"/>
  </g>
  <g id="legs" stroke="#39465a" stroke-width="5"><path d="M-5-12V-2M5-12V-2"/></g>
  <g id="dangling" stroke="#39465a" stroke-width="5">
    <path d="M-7-13H7"/>
    <path d="M-6-12V-4M6-12V-7">
      <animate attributeName="d" values="M-6-12V-4M6-12V-7;M-6-12V-7M6-12V-4;M-6-12V-4M6-12V-7" dur="1.4s" repeatCount="indefinite"/>
    </path>
  </g>
  <path id="arms" d="M-11-29L-14-17M11-29L14-17" stroke="currentColor" stroke-width="4"/>
  <path id="smile" d="M-4-39.5Q0-35.5 4-39.5" stroke="#1d1712" stroke-width="1.4"/>
  <path id="frown" d="M-3.5-37Q0-40.5 3.5-37" stroke="#1d1712" stroke-width="1.4"/>
  <g id="held-badge" fill="none" stroke-linecap="round">
    <circle r="8" fill="#23874b"/><path d="M-4 0L-1 3L4-3" stroke="#fff" stroke-width="2.2"/>
  </g>
  <g id="refused-badge" fill="none" stroke-linecap="round">
    <circle r="8" fill="#cf3b3b"/><path d="M-3-3L3 3M3-3L-3 3" stroke="#fff" stroke-width="2.2"/>
  </g>
  <g id="bumped-badge" fill="none" stroke-linecap="round">
    <circle r="8" fill="#d97408"/><path d="M0-4.5V.5M0 4.3V4.4" stroke="#fff" stroke-width="2.4"/>
  </g>
  <g id="standing"><use href="#legs"/><use href="#arms"/><use href="#eyes"/><use href="#smile"/></g>
  <g id="walking">
    <path d="M-5-12L-9-3M5-12L9-3" stroke="#39465a" stroke-width="5">
      <animate attributeName="d" values="M-5-12L-9-2M5-12L8-6;M-5-12L-1-3M5-12L1-3;M-5-12L-8-6M5-12L9-2;M-5-12L-1-3M5-12L1-3;M-5-12L-9-2M5-12L8-6" dur="0.6s" repeatCount="indefinite"/>
    </path>
    <path d="M-11-29L-17-22M11-29L13-17" stroke="currentColor" stroke-width="4">
      <animate attributeName="d" values="M-11-29L-18-23M11-29L13-17;M-11-29L-13-17M11-29L18-23;M-11-29L-18-23M11-29L13-17" dur="0.6s" repeatCount="indefinite"/>
    </path>
    <use href="#eyes"/><use href="#smile"/>
  </g>
  <g id="cheering">
    <use href="#dangling"/><use href="#eyes"/>
    <path d="M-11-29L-20-40M11-29L20-40" stroke="currentColor" stroke-width="4"/>
    <path d="M-4.5-40Q0-32 4.5-40Z" fill="#fff" stroke="#1d1712" stroke-width="1.1"/>
    <use href="#held-badge" x="21" y="-53"/>
  </g>
  <g id="sitting"><use href="#dangling"/><use href="#arms"/><use href="#eyes"/><use href="#smile"/></g>
  <g id="refused">
    <use href="#legs"/><use href="#arms"/><use href="#eyes"/><use href="#frown"/>
    <use href="#refused-badge" x="21" y="-50"/>
  </g>
  <g id="bumped">
    <use href="#legs"/><use href="#eyes"/>
    <path d="M-11-29L-21-27M11-29L21-27" stroke="currentColor" stroke-width="4"/>
    <circle cy="-38" r="2.2" fill="#1d1712"/>
    <use href="#bumped-badge" x="21" y="-50"/>
  </g>
  <g id="left_out"><use href="#legs"/><use href="#arms"/><use href="#eyes"/><use href="#frown"/></g>
  <path id="hair-0" d="M-11.5-44A11.5 12.5 0 0 1 11.5-44Q6-52-11.5-46Z"/>
  <path id="hair-1" d="M-13-34V-45A13 12.5 0 0 1 13-45V-34H9.5V-46Q0-52-9.5-46V-34Z"/>
  <g id="hair-2">
    <path d="M-11.5-44A11.5 12.5 0 0 1 11.5-44Q3-47 0-51Q-3-47-11.5-44Z"/>
    <circle cx="-11" cy="-53" r="4.5"/><circle cx="11" cy="-53" r="4.5"/>
  </g>
  <g id="hair-3">
    <circle cx="-9" cy="-50" r="4.5"/><circle cx="-4" cy="-54" r="5"/>
    <circle cx="4" cy="-54" r="5"/><circle cx="9" cy="-50" r="4.5"/>
  </g>
  <rect id="spotlight" x="-32" y="-63" width="64" height="92" rx="18" fill="#ffe66b" fill-opacity="0.7" stroke="#e0a800" stroke-width="2"/>
  <g id="seat">
    <path d="M-26-36V0M26-36V0" stroke="#6b4a2b" stroke-width="4"/>
    <path d="M-32-34H32M-32-25H32" stroke="#c08d55" stroke-width="6"/>
    <rect x="-32" y="-16" width="64" height="8" fill="#a9743f"/>
    <rect x="-20" y="-19" width="40" height="7" rx="3.5" fill="currentColor"/>
  </g>
  <g id="tree">
    <ellipse rx="30" ry="6" opacity="0.12"/><path d="M0 0V-50" stroke="#7d5632" stroke-width="11"/>
    <g fill="#5fa152"><circle cx="-24" cy="-60" r="25"/><circle cx="24" cy="-60" r="25"/></g>
    <circle cy="-80" r="31" fill="#70b25f"/>
    <g fill="#d6453d"><circle cx="-27" cy="-55" r="4"/><circle cx="8" cy="-88" r="4"/><circle cx="22" cy="-54" r="4"/></g>
  </g>
  <g id="trees"><use href="#tree" x="-40"/><use href="#tree" x="80" y="-8" transform="scale(0.7)"/></g>
  <g id="flower">
    <path d="M0 0V9M-5 9L-7 4M5 9L7 4" stroke="#6fa85a" stroke-width="1.5"/>
    <circle r="3.5" fill="#fff"/><circle r="1.5" fill="#f2b632"/>
  </g>
</defs>
