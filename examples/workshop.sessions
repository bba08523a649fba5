# Bob and Cy both ask for the last place on the 14th.
bob begin book("lathe", 14, "bob", 2)
cy begin book("lathe", 14, "cy", 4)
bob commit
cy commit
audit run usage("lathe")
