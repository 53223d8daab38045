number;name
1;Ativo
1.1;Ativo circulante
1.1.01;Caixa
1.1.02;Bancos conta movimento
1.1.03;Clientes
1.2;Imobilizado
1.2.01;Veículos
1.2.09;(-) Depreciação acumulada
2;Passivo e patrimônio líquido
2.1;Passivo circulante
2.1.01;Fornecedores
2.3;Patrimônio líquido
2.3.01;Capital social
3;Receitas
3.1.01;Vendas
3.1.09;(-) Devoluções de vendas
4;Custos e despesas
4.1.01;Aluguéis
4.1.02;Depreciação
