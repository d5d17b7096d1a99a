> Yeast tRNA-Phe
GCGGAUUUAGCUCAGUUGGGAGAGCGCCAGACUGAAGAUCUGGAGGUCCUGUGUUCGAUCCACAGAAUUCGCACCA
1-72 2-71 3-70 4-69 5-68 6-67 7-66   # acceptor stem
10-25 11-24 12-23 13-22              # D arm
27-43 28-42 29-41 30-40 31-39        # anticodon arm
49-65 50-64 51-63 52-62 53-61        # T arm
19-56                                # joins the D loop to the T loop
