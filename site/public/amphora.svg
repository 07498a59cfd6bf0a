<svg xmlns="http://www.w3.org/2000/svg" viewBox="0 0 32 32">
  <path d="M16 31C9 24 4 11 13 9V2h6v7c9 2 4 15-3 22z" fill="#c8642f"/>
  <path d="M10 12V5h12v7" fill="none" stroke="#c8642f" stroke-width="2"/>
  <path d="M8.5 15h15v3h-15z" fill="#3b1c12"/>
</svg>
