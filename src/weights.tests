expect log_of_sum([1000.0, 1000.0]).is_near(1000.0 + 2.0.ln(), 1e-12)
expect log_of_sum([-1000.0, -3000.0]) == -1000.0
