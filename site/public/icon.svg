<svg xmlns="http://www.w3.org/2000/svg" viewBox="0 0 32 32"><path d="M2 30V8Q2 2 9 2C19 2 15 12 25 13Q30 14 30 19V30Z" fill="#171413"/><path d="M7 7V22M12 7V22M17 13V22M22 17V22" stroke="#d9b45f" stroke-width="1.5"/><path d="M5 13h9" stroke="#ee6352" stroke-width="4"/><path d="M4 26H28" stroke="#fffcf2" stroke-width="5" stroke-dasharray="4 1"/></svg>
