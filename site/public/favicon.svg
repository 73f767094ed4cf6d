<svg xmlns="http://www.w3.org/2000/svg" viewBox="-30 -28 60 60"><path fill="#c9302c" d="M0-24C30-24 27 16 2 25l3 5H-5l3-5C-27 16-30-24 0-24"/></svg>
