<svg xmlns="http://www.w3.org/2000/svg" viewBox="0 0 32 32">
  <circle cx="16" cy="16" r="16" fill="#ffd9c2"/>
  <path d="M8 21v-4a8 9 0 0 1 16 0v4z" fill="#33283f"/>
  <path d="M8 18.5h16" stroke="#c2344d" stroke-width="2.5"/>
  <path d="M4.5 20q1 2 4 2h15q3 0 4-2" fill="none" stroke="#33283f" stroke-width="2.5" stroke-linecap="round"/>
</svg>
