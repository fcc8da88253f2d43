<svg xmlns="http://www.w3.org/2000/svg" viewBox="-20 -21 40 40"><circle cy="-1" r="20" fill="#17234a"/><path fill="#f6ca58" d="M0-16.2 5.9-8.1 15.4-5 9.5 3.1v10L0 10l-9.5 3.1v-10L-15.4-5l9.5-3.1z"/></svg>
