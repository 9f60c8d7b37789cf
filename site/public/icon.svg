<svg xmlns="http://www.w3.org/2000/svg" viewBox="0 0 32 32"><rect width="32" height="32" rx="7" fill="#12202b"/><rect x="5" y="7" width="4" height="18" rx="1.5" fill="#34c79a"/><rect x="11" y="14" width="4" height="11" rx="1.5" fill="#f5b342"/><rect x="17" y="21" width="4" height="4" rx="1.5" fill="#7c9cff"/><rect x="23" y="7" width="4" height="18" rx="1.5" fill="#7b8a99"/></svg>
