> A made-up strand with crowded branches
AUACGGCGCAGGAGGUUGCGUCGCUGUUGAUGGCGGUACCGCUAGAGUGGACGUACCUGUGGUCCACUAAGGGGCCACCG
AGUGGCUCAAUAAAUCCACCUCGCGUGGUAUUACUCCUUAGACCGCAUUUGCCGAAAUUUCGGCAGUCUAAUCGCCCUUU
CUACGAAAGGGCGAGGGAGUCUUAAAGAAAAACAGUGAGGGACUUUCAGAGGUCGGCGGAUAUAUCGUAGGGCAAUGUCC
UUACGACUUUGCCCUAACAUUCUCUGGAAAGUCUCAUAGUACGAACAAGAUUUCAGCCCAAAUUGUUGGGACCGGGUACC
GCAUACGGUAUUCGACGUUCUGUCUAGAACGAAUUGUACUGAACGUGGGUUGCCCUCACACACAGACCAGCACACUCCCG
CGCGCAAAAGUUUAAAACGAGGCGCAUCGUUUAAAUCGAAUACCUAACGGUGUGUGGUCUG
4-23 5-22 6-21 7-20 8-19 9-18 10-17 11-16 24-195 25-194
26-193 27-192 28-191 31-44 32-43 33-42 34-41 35-40 46-68 47-67
48-66 49-65 50-64 51-63 52-62 69-183 70-182 71-181 72-88 73-87
74-86 75-85 76-84 77-83 78-82 96-108 97-107 98-106 99-105 114-179
115-178 116-177 117-176 119-150 120-149 121-148 122-147 123-146 131-144 132-143
133-142 134-141 135-140 152-174 153-173 154-172 155-171 156-170 158-168 159-167
160-166 161-165 199-275 200-274 201-273 202-272 203-271 204-270 205-269 206-268
207-267 209-262 210-261 211-260 212-258 213-257 215-253 216-252 217-251 218-250
219-249 220-248 226-245 227-244 228-243 229-242 230-241 231-240 232-239 277-392
278-360 279-359 280-358 281-357 282-356 283-355 284-354 288-293 297-310 298-309
299-308 300-307 301-306 313-334 314-333 315-332 316-331 317-330 318-329 319-328
320-327 321-326 336-351 337-350 338-349 339-348 340-347 341-346 361-387 365-379
366-378 367-377 368-376 369-375 398-457 399-456 400-455 401-454 402-453 403-452
404-451 405-450 411-435 412-434 413-433 419-432 420-431 422-430 423-429 424-428
438-444
