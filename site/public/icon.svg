<svg xmlns="http://www.w3.org/2000/svg" viewBox="0 0 16 16"><rect width="16" height="16" rx="2" fill="#171338"/><path d="M2 14l8-8" stroke="#ff6fa5" stroke-width="2"/><rect x="7" width="9" height="7" rx="2" fill="#ffd45e"/></svg>
