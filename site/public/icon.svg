<svg xmlns="http://www.w3.org/2000/svg" viewBox="0 0 32 32"><rect width="32" height="32" rx="7" fill="#0c1222"/><path d="M16 4l9 10.5H7z" fill="#ffb23e"/><path d="M16 28l9-10.5H7z" fill="#3fd9b0"/></svg>
