<svg xmlns="http://www.w3.org/2000/svg" viewBox="0 0 32 32"><rect width="32" height="32" rx="7" fill="#1f5c4a"/><g fill="#fff"><circle cx="6" cy="22" r="3"/><circle cx="9" cy="14" r="3"/><circle cx="16" cy="11" r="3"/><circle cx="26" cy="22" r="3"/></g><circle cx="23" cy="14" r="3" fill="#f2b544"/></svg>
