date;memo;account;debit;credit
2026-12-01;Integralização;1.1.02;80000,00;
2026-12-01;Integralização;2.3.01;;80000,00
2026-12-02;Furgão;1.2.01;60000,00;
2026-12-02;Furgão;1.1.02;;45000,00
2026-12-02;Furgão;2.1.01;;15000,00
2026-12-10;Vendas;1.1.01;2350,75;
2026-12-10;Vendas;1.1.03;18000,00;
2026-12-10;Vendas;3.1.01;;20350,75
2026-12-14;Devolução;3.1.09;1200,00;
2026-12-14;Devolução;1.1.03;;1200,00
2026-12-20;Aluguel;4.1.01;4500,00;
2026-12-20;Aluguel;1.1.02;;4500,00
2026-12-31;Depreciação;4.1.02;1000,00;
2026-12-31;Depreciação;1.2.09;;1000,00
