<svg xmlns="http://www.w3.org/2000/svg" viewBox="0 0 32 32">
  <rect width="32" height="32" rx="7" fill="#6d3fd1"/>
  <path d="M13 5h6v6h-6zM21 5h6v6h-6zM5 13h6v6H5zM21 13h6v6h-6zM5 21h6v6H5zM13 21h6v6h-6z" fill="#a98bec"/>
  <path d="M5 5h6v6H5zM13 13h6v6h-6zM21 21h6v6h-6z" fill="#ffd447"/>
</svg>
