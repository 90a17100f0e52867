<svg xmlns="http://www.w3.org/2000/svg" viewBox="0 0 32 32"><rect width="32" height="32" rx="7" fill="#1f4f9c"/><path fill="#fffdf8" d="M15 6h9l4 4-4 4h-9zM4 18h9l4 4-4 4H4z"/></svg>
