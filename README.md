# Waiting Across the Date Line

An HTTP service that measures support response times in each office's working hours and in the
customer's own.
