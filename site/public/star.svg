<svg xmlns="http://www.w3.org/2000/svg" viewBox="0 0 32 32"><path d="M16 2l4.2 9.2 10 1.2-7.4 6.8 2 10L16 24.2l-8.8 5 2-10-7.4-6.8 10-1.2z" fill="#ffc629" stroke="#1c1230" stroke-width="2" stroke-linejoin="round"/></svg>
