<svg xmlns="http://www.w3.org/2000/svg" viewBox="0 0 32 32"><rect width="32" height="32" rx="7" fill="#0c1d26"/><path d="M5 13c8 0 10-5 22-5M5 19c8 0 10-4 22-4M5 25c8 0 10-3 22-3" fill="none" stroke="#3fdcb0" stroke-width="2.5" stroke-linecap="round"/></svg>
