.portrait { display: block; width: 100%; border-radius: 50%; background: #cfdfdc; }
