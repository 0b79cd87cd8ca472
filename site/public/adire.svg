<svg xmlns="http://www.w3.org/2000/svg" viewBox="0 0 96 96" width="96" height="96">
  <g fill="none" stroke="#fff" stroke-opacity=".07" stroke-width="2">
    <g id="rings">
      <circle cx="24" cy="24" r="4"/>
      <circle cx="24" cy="24" r="11"/>
      <circle cx="24" cy="24" r="18" stroke-dasharray="2 3.65"/>
    </g>
    <use href="#rings" x="48" y="48"/>
    <path d="M72 6l18 18-18 18-18-18zM72 15l9 9-9 9-9-9zM24 54l18 18-18 18-18-18zM24 63l9 9-9 9-9-9z"/>
  </g>
</svg>
