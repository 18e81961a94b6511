p { margin: 0; font-size: 0.92rem; }
