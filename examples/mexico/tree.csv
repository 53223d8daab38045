number,name,parent,side,offset,when_reversed
100,Activo,top,debit,,
102,Bancos,100,debit,,
102.1,Cuenta de cheques,102,debit,,202
102.10,Cuenta de inversión,102,debit,,202
150,Activo fijo,100,debit,,
154,Equipo de transporte,150,debit,,
171,Depreciación acumulada,150,credit,yes,
200,Pasivo,top,credit,,
202,Acreedores bancarios,200,credit,,
300,Capital contable,top,credit,,
400,Ingresos,top,credit,,
401,Ventas,400,credit,,
402,Devoluciones sobre ventas,400,debit,yes,
600,Gastos,top,debit,,
