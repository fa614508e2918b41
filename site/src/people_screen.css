.named { display: inline-grid }
