{"van":{"route":{"today":"2027-03-01","stops":[[1,{"name":"Alder Ford","note":"9:00 at the general store","rank":1,"next_visit":"2027-03-01"}],[2,{"name":"Millrace","note":"10:15 at the school gate","rank":2,"next_visit":"2027-03-01"}],[3,{"name":"Quarry Hill","note":"11:30 at the fire hall","rank":3,"next_visit":"2027-03-01"}],[4,{"name":"Heron Landing","note":"1:15 at the ferry ramp","rank":4,"next_visit":"2027-03-01"}],[5,{"name":"Two Churches","note":"2:30 on the green","rank":5,"next_visit":"2027-03-01"}],[6,{"name":"Larkspur","note":"3:45 at the grange","rank":6,"next_visit":"2027-03-01"}],[7,{"name":"Pine Hollow","note":"10:00 at the post office","rank":7,"next_visit":"2027-03-08"}],[8,{"name":"Saltmarsh","note":"1:00 at the boatyard","rank":8,"next_visit":"2027-03-08"}]],"readers":[[1,{"name":"Mabel Okafor","phone":"555-0101","home":1,"alternate":2}],[2,{"name":"Tom Reddick","phone":"555-0102","home":1}],[3,{"name":"June Whitlock","phone":"555-0103","home":1,"alternate":7}],[4,{"name":"Ines Carvalho","phone":"555-0104","home":2,"alternate":3}],[5,{"name":"Walt Dunning","phone":"555-0105","home":2}],[6,{"name":"Hattie Boone","phone":"555-0106","home":3,"alternate":5}],[7,{"name":"Otis Lindqvist","phone":"555-0107","home":3}],[8,{"name":"Priya Raman","phone":"555-0108","home":3,"alternate":7}],[9,{"name":"Cal Yazzie","phone":"555-0109","home":4,"alternate":6}],[10,{"name":"Nora Finch","phone":"555-0110","home":4}],[11,{"name":"Eli Stoltz","phone":"555-0111","home":5,"alternate":6}],[12,{"name":"Rosa Medina","phone":"555-0112","home":6,"alternate":8}],[13,{"name":"Gus Tremblay","phone":"555-0113","home":7,"alternate":1}],[14,{"name":"Wen Lee","phone":"555-0114","home":8}]]},"copies":{"B101":{"book":{"title":"Braiding Sweetgrass","author":"Robin Wall Kimmerer"},"place":{"with_reader":{"reader":1,"due":"2027-03-01"}}},"B102":{"book":{"title":"The Hobbit","author":"J. R. R. Tolkien"},"place":{"with_reader":{"reader":2,"due":"2027-02-15"}}},"B103":{"book":{"title":"The Wild Robot","author":"Peter Brown"},"place":{"with_reader":{"reader":4,"due":"2027-03-01"}}},"B104":{"book":{"title":"Rebecca","author":"Daphne du Maurier"},"place":{"with_reader":{"reader":6,"due":"2027-03-01"}}},"B105":{"book":{"title":"Lonesome Dove","author":"Larry McMurtry"},"place":{"with_reader":{"reader":10,"due":"2027-03-01"}}},"B106":{"book":{"title":"Hatchet","author":"Gary Paulsen"},"place":{"with_reader":{"reader":11,"due":"2027-03-01"}}},"B107":{"book":{"title":"Braiding Sweetgrass","author":"Robin Wall Kimmerer"},"place":{"with_reader":{"reader":12,"due":"2027-03-01"}}},"B108":{"book":{"title":"My Ántonia","author":"Willa Cather"},"place":{"with_reader":{"reader":13,"due":"2027-03-08"}}},"B201":{"book":{"title":"Gilead","author":"Marilynne Robinson"},"place":{"crate":1}},"B202":{"book":{"title":"Charlotte's Web","author":"E. B. White"},"place":{"crate":1}},"B203":{"book":{"title":"True Grit","author":"Charles Portis"},"place":{"crate":2}},"B204":{"book":{"title":"Piranesi","author":"Susanna Clarke"},"place":{"crate":3}},"B205":{"book":{"title":"The Overstory","author":"Richard Powers"},"place":{"crate":3}},"B206":{"book":{"title":"Kindred","author":"Octavia E. Butler"},"place":{"crate":3}},"B207":{"book":{"title":"H Is for Hawk","author":"Helen Macdonald"},"place":{"crate":4}},"B208":{"book":{"title":"Beloved","author":"Toni Morrison"},"place":{"crate":6}},"B209":{"book":{"title":"Pachinko","author":"Min Jin Lee"},"place":{"crate":8}},"B210":{"book":{"title":"Persuasion","author":"Jane Austen"},"place":"shelves"},"B211":{"book":{"title":"Watership Down","author":"Richard Adams"},"place":"shelves"},"B212":{"book":{"title":"Salt, Fat, Acid, Heat","author":"Samin Nosrat"},"place":"shelves"},"B213":{"book":{"title":"Plainsong","author":"Kent Haruf"},"place":"shelves"},"B214":{"book":{"title":"Housekeeping","author":"Marilynne Robinson"},"place":"shelves"},"B215":{"book":{"title":"The Snowy Day","author":"Ezra Jack Keats"},"place":"shelves"},"B216":{"book":{"title":"Dune","author":"Frank Herbert"},"place":"shelves"},"B217":{"book":{"title":"Middlemarch","author":"George Eliot"},"place":"shelves"},"B218":{"book":{"title":"Silent Spring","author":"Rachel Carson"},"place":"shelves"},"B219":{"book":{"title":"Holes","author":"Louis Sachar"},"place":"shelves"},"B220":{"book":{"title":"The Big Sleep","author":"Raymond Chandler"},"place":"shelves"},"B221":{"book":{"title":"Ceremony","author":"Leslie Marmon Silko"},"place":"shelves"},"B222":{"book":{"title":"Matilda","author":"Roald Dahl"},"place":"shelves"},"B223":{"book":{"title":"Cannery Row","author":"John Steinbeck"},"place":"shelves"},"B224":{"book":{"title":"Circe","author":"Madeline Miller"},"place":"shelves"},"B225":{"book":{"title":"Owl Moon","author":"Jane Yolen"},"place":"shelves"}},"line":[[1,{"reader":13,"book":{"title":"Braiding Sweetgrass","author":"Robin Wall Kimmerer"},"since":"2027-01-11"}],[2,{"reader":9,"book":{"title":"Braiding Sweetgrass","author":"Robin Wall Kimmerer"},"since":"2027-01-18"}],[3,{"reader":7,"book":{"title":"Lonesome Dove","author":"Larry McMurtry"},"since":"2027-01-20"}],[4,{"reader":12,"book":{"title":"Lonesome Dove","author":"Larry McMurtry"},"since":"2027-02-01"}],[5,{"reader":6,"book":{"title":"Piranesi","author":"Susanna Clarke"},"since":"2027-02-01","set_aside":"B204"}],[6,{"reader":11,"book":{"title":"The Wild Robot","author":"Peter Brown"},"since":"2027-02-09"}],[7,{"reader":4,"book":{"title":"Braiding Sweetgrass","author":"Robin Wall Kimmerer"},"since":"2027-02-15"}],[8,{"reader":1,"book":{"title":"Gilead","author":"Marilynne Robinson"},"since":"2027-02-15","set_aside":"B201"}],[9,{"reader":5,"book":{"title":"True Grit","author":"Charles Portis"},"since":"2027-02-15","set_aside":"B203"}],[10,{"reader":7,"book":{"title":"The Overstory","author":"Richard Powers"},"since":"2027-02-15","set_aside":"B205"}],[11,{"reader":10,"book":{"title":"H Is for Hawk","author":"Helen Macdonald"},"since":"2027-02-15","set_aside":"B207"}],[12,{"reader":12,"book":{"title":"Beloved","author":"Toni Morrison"},"since":"2027-02-15","set_aside":"B208"}],[13,{"reader":8,"book":{"title":"Kindred","author":"Octavia E. Butler"},"since":"2027-02-17","set_aside":"B206"}],[14,{"reader":3,"book":{"title":"Charlotte's Web","author":"E. B. White"},"since":"2027-02-20","set_aside":"B202"}],[15,{"reader":14,"book":{"title":"Pachinko","author":"Min Jin Lee"},"since":"2027-02-22","set_aside":"B209"}],[16,{"reader":12,"book":{"title":"Piranesi","author":"Susanna Clarke"},"since":"2027-02-24"}]],"next_ticket":17,"ended":[],"away":[],"last_chance":[],"last_no_show":[],"renamings":[{"former":"Wen Liu","current":"Wen Lee"},{"former":"Wen Li","current":"Wen Lee"}]},"exchanges":[],"is_sample":true}