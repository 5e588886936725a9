<svg xmlns="http://www.w3.org/2000/svg" viewBox="0 0 32 32"><rect width="32" height="32" rx="6" fill="#27557d"/><path d="M6 8h20M6 15h8m4 0h8M6 23h2m4 0h2m4 0h2m4 0h2" stroke="#fff" stroke-width="3"/></svg>
