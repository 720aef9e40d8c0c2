<svg xmlns="http://www.w3.org/2000/svg" viewBox="0 0 32 32">
  <circle cx="16" cy="16" r="16" fill="#b5372f"/>
  <path d="M9 6h14v20l-3.5-2l-3.5 2l-3.5-2l-3.5 2z" fill="#fffdf7"/>
  <path d="M12 11h8M12 15h8M16 19h4" stroke="#33231f" stroke-width="1.6"/>
</svg>
