<svg xmlns="http://www.w3.org/2000/svg" viewBox="0 0 32 32">
  <path d="M1 3h9v22a4.5 4.5 0 0 1-9 0z" fill="#183cb0"/>
  <path d="M11.5 9h9v16a4.5 4.5 0 0 1-9 0z" fill="#2f88d0"/>
  <path d="M22 15h9v10a4.5 4.5 0 0 1-9 0z" fill="#8fd3ea"/>
</svg>
