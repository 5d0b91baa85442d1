id,items,categories,matters,placed,lifted
AUDIT,,finance,,2024-01-15,2025-06-30
TRIBUNAL,,,employee:ann,2024-09-01,
