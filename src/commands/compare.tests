// Examples of `compare`.
import server/scenarios { read_file, run_command, write_file }
import ../main { iva_tree, run_on, with_examples }

with scenarios

test "compare traces each difference in the Mexican report" {
  with_examples(() => {
    result = run_command("compare mexico/tree.csv mexico/entries.csv")
    expect result.exit_code == 1 and result.stderr.ends_with("9 lines differ from the old report\n")
    expect result.stdout == """
      Number  Account, and why it differs                 Old         New       Change
      100     Activo                                     0.00  327,000.50
                102.10 belongs here, by the tree                             92,000.50
                154 belongs here, by the tree                               240,000.00
                171 belongs here, by the tree                                -5,000.00
      102     Bancos                                51,250.50   92,000.50
                102.1 left by changing sides                                 40,750.00
      102.1   Cuenta de cheques                     51,250.50   40,750.00
                now shown on the credit side                               -102,501.00
                102.10 only shares the prefix                                92,000.50
      150     Activo fijo                                0.00  235,000.00
                154 belongs here, by the tree                               240,000.00
                171 belongs here, by the tree                                -5,000.00
      200     Pasivo                                     0.00   40,750.00
                102.1 came here by changing sides                            40,750.00
      202     Acreedores bancarios                       0.00   40,750.00
                102.1 came here by changing sides                            40,750.00
      400     Ingresos                                   0.00   92,000.50
                401 belongs here, by the tree                                95,000.50
                402 belongs here, by the tree                                -3,000.00
      401     Ventas                               -95,000.50   95,000.50
                now shown on the credit side                                190,001.00
      402     Devoluciones sobre ventas              3,000.00   -3,000.00
                now shown on the credit side                                 -6,000.00

      NO PLACE for 899: it isn't in the tree
      Lines that match the old report: 5 of 14

      """
  })
}

test "compare traces a line with no place, and an account that only shares a prefix" {
  tree = """
    number,name,kind,parent,side,when_reversed
    1,Activo,section,,debit,
    102,Bancos,line,1,debit,
    102.1,Cheques,line,102,debit,2
    102.10,Inversiones,line,102,debit,
    180,Anticipos,line,999,debit,
    2,Pasivo,section,,credit,

    """

  entries = """
    account,debit,credit
    102.1,,40.00
    102.10,90.00,
    180,5.00,
    2,,55.00

    """

  result = run_on("compare tree entries", tree, entries)
  expect result.exit_code == 1
  expect result.stderr
    == "totals: the report has no place for 1 account, and 5 lines differ from the old report\n"
  expect result.stdout == """
    Number  Account, and why it differs            Old       New   Change
    1       Activo                               55.00     90.00
              102.1 left by changing sides                          40.00
              180 has no place                                      -5.00
    102     Bancos                               50.00     90.00
              102.1 left by changing sides                          40.00
    102.1   Cheques                              50.00     40.00
              now shown on the credit side                        -100.00
              102.10 only shares the prefix                         90.00
    180     Anticipos                             5.00  no place
              this line has no place                                -5.00
    2       Pasivo                               55.00     95.00
              102.1 came here by changing sides                     40.00

    NO PLACE for 180: its parent, 999, isn't in the tree
    Lines that match the old report: 1 of 6

    """
}

test "compare traces a pair like any change of side" {
  entries = "account,debit,credit\n102,15.00,\n113,,40.00\n213,25.00,\n899,7.00,\n"
  result = run_on("compare tree entries", iva_tree, entries)
  expect result.exit_code == 1
  expect result.stderr
    == "totals: the report has no place for 1 account, and 6 lines differ from the old report, "
      + "and the books are out of balance\n"
  expect result.stdout == """
    Number  Account, and why it differs           Old    New  Change
    100     Activo                               0.00  40.00
              102 belongs here, by the tree                    15.00
              213 came here by changing sides                  25.00
    110     Impuestos a favor                    0.00  25.00
              213 came here by changing sides                  25.00
    113     IVA a favor                        -40.00  40.00
              now shown on the credit side                     80.00
    200     Pasivo                               0.00  40.00
              113 came here by changing sides                  40.00
    210     Impuestos por pagar                  0.00  40.00
              113 came here by changing sides                  40.00
    213     IVA por pagar                      -25.00  25.00
              now shown on the debit side                      50.00

    NO PLACE for 899: it isn't in the tree
    Lines that match the old report: 1 of 7
    OUT OF BALANCE: debits exceed credits by 7.00

    """
}

test "an account with no place counts toward the imbalance, and each warning is given" {
  with_examples(() => {
    whole = read_file("mexico/entries.csv") else panic("it's an example")
    write_file("entries", whole + ",,899,-7,\n")
    result = run_command("compare mexico/tree.csv entries")
    expect result.stdout.ends_with("5 of 14\nOUT OF BALANCE: credits exceed debits by 7.00\n")
    expect result.stderr
      == "totals: the report has no place for 1 account, and 9 lines differ from the old report, "
        + "and the books are out of balance\n"
  })
}
