<svg xmlns="http://www.w3.org/2000/svg" viewBox="0 0 32 32"><rect width="32" height="32" rx="7" fill="#17629e"/><path d="M5 16 14 7l9 9h3v10" fill="none" stroke="#fff" stroke-width="3" stroke-linecap="round" stroke-linejoin="round"/><path d="M14 15c3 4 4 5.500 4 7a4 4 0 0 1-8 0c0-1.500 1-3 4-7" fill="#9bd7ff"/></svg>
