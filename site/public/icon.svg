<svg xmlns="http://www.w3.org/2000/svg" viewBox="0 0 32 32"><path d="M2 15 9 4l13-1 8 10-2 12-12 5-11-5Z" fill="#1c36ad"/><path d="m3 19 9-2 5-5 11-2" fill="none" stroke="#f1eee6" stroke-width="1.5"/><circle cx="20" cy="21" r="2" fill="#f0c95a"/></svg>
