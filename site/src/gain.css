.gain { font-size: 0.8rem; font-weight: 650; white-space: nowrap }
