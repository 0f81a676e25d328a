expiry,cutoff,threshold
2030-01-18,2030-01-18T17:30:00-05:00,0.01
