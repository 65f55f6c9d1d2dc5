# gaussian
Bell-shaped beliefs over named variables that multiply, divide, condition and forget variables.
