.photo { display: block; width: 100%; aspect-ratio: 1; border-radius: 50%; background: black }
