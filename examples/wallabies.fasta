>ZOO01|Captive
ACATCCAAAACTCGGAATTCCGAGACAAGTGCGCAACCTATGGCAGTCTCTAAACCAGGTGTACTTCGATAC
>ZOO02|Captive
ACATCCAAAACTCGGAATTCCGAGACAAGTGCGCAACCTGTGGCAGTTTCTAAACCAGGTGCACTTCGGTAC
>ZOO03|Captive
ACATCCAAAACTCGGAATTCCGAGACAAGTGCGCAACCTGTGGCAGTCTCTAAACCAGGTGCACTTCGGTAC
>ZOO04|Captive
ACATCCAAAACTCGGAATTCCGAGACAAGTGCGCAACCTGTGGCAGTCTCTGAACCAGGTGCACTTCGGTAC
>ZOO05|Captive
ACATCCAAAACTCGGAATTCCGAGACAAGTGCGCAACCTGTGGCAGTCTCTAAACCAGGTGCACTTCGGTAC
>ZOO06|Captive
ACATCCAAAACTCGGAATTCCGAGACAAGTGCGCAACCTGTGGCAGTCTCTGAACCAGGTGCACTTCGGTAC
>ZOO07|Captive
ACATCCAAAACTCGGAATTCCGAGACAAGTGCGCAACCTGTGGCAGTCTCTAAACCAGGTGCACTTCGGTAC
>ZOO08|Captive
ACATCCAAAACTCGGAATTCCGAGACAAGTGCGCAACCTGTGGCAGTTTCTAAACCAGGTGCACTTCGGTAC
>ZOO09|Captive
ACATCCAAAACTCGGAATTCCGAGACAAGTGCGCAACCTGTGGCAGTCTCTAAACCAGGTGCACTTCGGTAC
>ZOO10|Captive
ACATCCAAAACTCGGAATTCCGAGACAAGTGCGCAACCTGTGGCAGTCTCTAAACCAGGTGCACTTCGGTAC
>ZOO11|Captive
ACATCCAAAACTCGGAATTCCGAGACAAGTGCGCAACCTGTGGCAGTCTCTAAACCAGGTGCACTTCGGTAC
>ZOO12|Captive
ACATCCAAAACTCGGAATTCCGAGACAAGTGCGCAACCTGTGGCAGTCTCTAAACCAGGTGCACTTCGGTAC
>ZOO13|Captive
ACATCCAAAACTCGGAATTCCGAGACAAGTGCGCAACCTGTGGCAGTCTCTAAACCAGGTGCACTTCGGTAC
>ZOO14|Captive
ACATCCAAAACTCGGAATTCCGAGACAGGTGCGCAACCTGTGGCAGTCTCTAAACCAGGTGCACTTCGGTAC
>ZOO15|Captive
ACATCCAAAACTCGGAATTCCGAGACAAGTGCGCAACCTGTGGCAGTCTCTGAACCAGGTGCACTTCGGTAC
>ZOO16|Captive
ACATCCAAAACTCGGAATTCCGAGACAAGTGCGCAACCTGTGGCAGTCTCTAAACCAGGTGCACTTCGGTAC
>ZOO17|Captive
ACATCCAAAACTCGGAATTCCGAGACAAGTGCGCAACCTGTGGCAGTCTCTGAACCAGGTGCACTTCGGTAC
>RG01|Red Gorge
ACATCCAAAACTCGGAATTCCGAGACAAGTGCGCAACCTGTGGCAGTCTCTAAACCAGGTGCACTTCGGTAC
>RG02|Red Gorge
ACATCCAAAACTCGGAATTCCGAGACAAGTGCGCAACCTGTGGCAGTCTCTAAACCAGGTGCACTTCGGTAC
>RG03|Red Gorge
ACATCCAAAACTCGGAATTCCGAGACAGGTGCGCAACCTGTGGCAGTCTCTAAACCAGGTGCACTTCGGTAC
>RG04|Red Gorge
NNATCCAAAACTCGGAATTCCGAGACAAGTGCGCAACCTATGGCAGTCTCTAAACCAGGTGCACTTCAATAC
>RG05|Red Gorge
ACATCCAAAACTCGGAATTCCGAGACAGGTGCGCAACCTGTGGCAGTCTCTAAACCAGGTGCACTTCGGTAC
>RG06|Red Gorge
ACATCCAAAACTCGGAATTCCGAGACAAGTGCGCAACCTATGGCAGTCTCTAAACCAGGTGTACTTCGATAC
>RG07|Red Gorge
ACATCCAAAACTCGGAATTCCGAGACAAGTGCGCAACCTGTGGCAGTCTCTAAACCAGGTGCACTTCGGTAC
>RG08|Red Gorge
ACATCCAAAACTCGGAATTCCGAGACAAGTGCGTGACCTGTGGCAGTCTCTAAACCAGGTGCACTTCGGTAC
>RG09|Red Gorge
ACATCCAAAACTCGGAATTCCGAGACAAGTGCGCAACCTGTGGCAGTCTCTAAACCAGGTGCACTTCGGTAC
>MC01|Mill Creek
ACATCCAAGACTCGGAATTCCGAGACAAGTGCGCAACCTGTGGCAGTCTCTGAACCAGGTGCACTTCGGTAC
>MC02|Mill Creek
ACATCCAAAACTCGGAATTCCGAGACAAGTGCGCAACCTGTGGCAGTCTCTAAACCAGGTGCACTTCGGTAC
>MC03|Mill Creek
ACATCCAAAACTCGGAATTCCGAGACAAGTGCGCAACCTGTGGCAGTCTCTGAACCAGGTGCACTTCGGTAC
>MC04|Mill Creek
ACATCCAAAACTCGGAATTCCGAGACAAGTGCGCAACCTGTGGCAGTCTCTAAACCAGGTGCACTTCGGTAC
>MC05|Mill Creek
ACATCCAAAACTCGGAATTCCGAGACAGGTGCGCAACCTGTGGCAGTCTCTGAACCAGGTGCACTTCGGTAC
>MC06|Mill Creek
ACATCCAAAACTCGGAATTCCGAGACAAGTGCGCAACCTGTGGCAGTCTCTAAACCAGGTGCACTTCGGTAC
>MC07|Mill Creek
ACATCCAAGACTCGGAATTCCGAGACAAGTGCGCAACCTGTGGCAGTCTCTGAACCAGGTGCACTTCGGTAC
>MC08|Mill Creek
ACATCCAAAACTCGGAATTCCGAGACAAGTGCGCAACCTGTGGCAGTCTCTGAACCAGGTGCACTTCGGTAC
>CR01|Cedar Ridge
ACATCCAAAACTCGGAATTCCGAGACAAGTGCGCAACCTATGGCAGTCTCTAAACCAGGTGTACTTCGATAC
>CR02|Cedar Ridge
ACATCCAAAACTCGGAATTCCGAGACAAGTGCGCAACCTATGGCAGTCTCTAAACCAGGTGTACTTCGATAC
>CR03|Cedar Ridge
ACATCCAAAACTCGGAATTCCGAGACAAGTGCGCAACCTATGGCAGTCTCTAAACCAGGTGCACTTCAATAC
>CR04|Cedar Ridge
ACATCCAAAACTCGGAATTCCGAGACAAGTGCGCAACCTATGGCAGTCTCTAAACCAGGTGTACTTCGATAC
>CR05|Cedar Ridge
ACATCCAAAACTCGGAATTCCGAGACAAGTGCGCAACCTATGGCAGTCTCTAAACCAGGTGTACTTCGATAC
>CR06|Cedar Ridge
ACATCCAAAACTCGGAATTCCGAGACAAGTGCGCAACCTATGGCAGTCTCTAAACCAGGTGTACTTCGATAC
>CR07|Cedar Ridge
ACATCCAAAACTCGGAATTCCGAGACAAGTGCGCAACCTATGGCAGTCTCTAAACCAGGTGCACTTCAATAC
>CR08|Cedar Ridge
ACATCCAAAACTCGGAATTCCGAGACAAGTGCGCAACCTACGGCAGTCTCCAAACCAGGTGTACTTCGATA-
>CR09|Cedar Ridge
ACATCCAAAACTCGGGATTCCGAGACAAGTGCGCAACCTATGGCAGTCTCTAAACCAGGTGTACTTCGATAC
>CR10|Cedar Ridge
ACATCCAAAACTCGGGATTCCGAGACAAGTGCGCAACCTATGGCAGTCTCTAAACCAGGTGTACTTCGATAC
>GI01|Gull Island
ACGTCCAAAACTCGGAACTCCGAGATAAGTGCGCAACCTGTGGCAGTCCTTAAACTAGGTGCATTTCGATAC
>GI02|Gull Island
ACGTCCAAAACTCGGAACTCCGAGATAAGTGCGCAACCTGTGGCAGTCCTTAAACTAGGTGCATTTCGATAC
>GI03|Gull Island
ACGTCCAAAACTCGGAACTCCGAGATAAGTGCGCAACCTGTGGCAGTCCCTAAACCAGGTGCATTTTGATAC
>GI04|Gull Island
ACGTCCAAAACTCGGAACTCCGAGATAAGTGCGCAACCTGTGGCAGTCCCTAAACCAGGTGCATTTTGATAC
>GI05|Gull Island
ACGTCCAAAACTCGGAACTCCGAGATAAGTGCGCAACCTGTGGCAGTCCCTAAACCAGGTGCATTTTGATAC
>GI06|Gull Island
ACGTCCAAAACTCGGAACTCCGAGATAAGTGCGCAACCTGTGGCAGTCCCTAAACCAGGTGCATTTTGATAC
>GI07|Gull Island
ACGTCCAAAACTCGGAACTCCGAGATAAGTGCGCAACCTGTGGCAGTCCCTAAACCAGGTGCATCTTGATAC
>GI08|Gull Island
ACGTCCAAAACTCGGAACTCCGAGATAAGTGCGCAACCTGTGGCAGTCCCTAAACCAGGTGCATTTTGATAC
>GI09|Gull Island
ACGTCCAAAACTCGGAACTCCGAGATAAGTGCGCAACCTGTGGCAGTCCCTAAACCAGGTGCATTTTGATAC
>GI10|Gull Island
ACGTCCAAAACTCGGAACTCCGAGATAAGTGCGCAACCTGTGGCAGTCCTTAAACTAGGTGCATTTCGATAC
