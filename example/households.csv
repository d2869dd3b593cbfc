household,name,phone,address
H1,Rosa Diaz,555-0101,"12 Elm Street, Springfield"
H2,Sam Okafor,555-0102,"3 Oak Avenue, Springfield"
H3,Lee Park,555-0103,"9 Pine Road, Springfield"
