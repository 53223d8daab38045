number,name,kind,parent,side,when_reversed
100,Activo,section,,debit,
102,Bancos,line,100,debit,
102.1,Cuenta de cheques,line,102,debit,202
102.10,Cuenta de inversión,line,102,debit,202
150,Activo fijo,line,100,debit,
154,Equipo de transporte,line,150,debit,
171,Depreciación acumulada,offset,150,credit,
200,Pasivo,section,,credit,
202,Acreedores bancarios,line,200,credit,
300,Capital contable,section,,credit,
400,Ingresos,section,,credit,
401,Ventas,line,400,credit,
402,Devoluciones sobre ventas,offset,400,debit,
600,Gastos,section,,debit,
