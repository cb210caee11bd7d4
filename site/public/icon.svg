<svg xmlns="http://www.w3.org/2000/svg" viewBox="0 0 32 32"><rect x="2" y="17" width="13" height="13" rx="2" fill="#17635c"/><rect x="17" y="17" width="13" height="13" rx="2" fill="#c8873d"/><rect x="9.5" y="2" width="13" height="13" rx="2" fill="#b5523b"/><path d="M8.5 17v5M23.5 17v5M16 2v5" stroke="#fff" stroke-width="3" opacity=".75"/></svg>
