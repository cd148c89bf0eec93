div { display: flex; flex-direction: column; align-items: center; justify-content: center; print-color-adjust: exact }
