// A peanut, for use among text.
pub view Peanut() {
  <svg viewBox="-12 -12 24 24" width="1.2em" height="1.2em" aria-hidden="true">
    <g transform="rotate(40)" stroke="#6b4526" stroke-width="1.5" stroke-linecap="round">
      <path
        fill="#e3ac63"
        d="M0 -12C6 -12 7 -6 4.5 -2.5Q3.3 -0.5 5 1.5C8 6 6 12 0 12S-8 6 -5 1.5Q-3.3 -0.5 -4.5 -2.5C-7 -6 -6 -12 0 -12Z"
      />
      <path d="M-1.5 -8v1M1.5 -6v1M-2 4v1M2 3.5v1M0.3 7.5v1"/>
    </g>
  </svg>
}
