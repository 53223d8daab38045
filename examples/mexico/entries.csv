date,memo,account,debit,credit
2026-12-01,Aportación,102.1,200000.00,
2026-12-01,Aportación,300,,200000.00
2026-12-02,Camioneta,154,240000.00,
2026-12-02,Camioneta,102.1,,240000.00
2026-12-10,Ventas,102.10,95000.50,
2026-12-10,Ventas,401,,95000.50
2026-12-14,Devolución,402,3000.00,
2026-12-14,Devolución,102.10,,3000.00
2026-12-22,Cargo por aclarar,899,750.00,
2026-12-22,Cargo por aclarar,102.1,,750.00
2026-12-31,Depreciación,600,5000.00,
2026-12-31,Depreciación,171,,5000.00
