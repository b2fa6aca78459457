<svg xmlns="http://www.w3.org/2000/svg" viewBox="0 0 32 32"><rect width="32" height="32" rx="7" fill="#8c2f39"/><path d="M12 8H8v16h4M20 8h4v16h-4M13 16h6" fill="none" stroke="#fffefb" stroke-width="3"/></svg>
