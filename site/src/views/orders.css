.orders {
  width: min(100%, 27rem);
  padding: 0.4rem 0.75rem 0.5rem;
  border-bottom: 4px solid var(--edge);
  border-radius: 0.5rem;
  background: #fbf3dcee;
  color: #33210f;
  text-align: center;
  transition: border-color 0.2s;
}

.mood-calm { --edge: #c9a04a }
.mood-urgent { --edge: #c2321f }
.mood-good { --edge: #3f9b4b }

p { margin: 0 }

#goal {
  font: 700 1.25rem/1.3 var(--font-heading);
  font-variant-numeric: lining-nums tabular-nums;
}

#hint, #news { font-size: 0.875rem }
#news { color: #8a2a1c; font-variant-numeric: tabular-nums; text-wrap: balance }

@media (max-width: 600px), (max-height: 480px) {
  #goal { font-size: 1.05rem }
  #hint, #news { font-size: 0.8rem }
}

@media (max-height: 480px) {
  .orders { width: min(100%, 24rem); padding: 0.1rem 0.5rem }
}
