# Business Hours Deadlines

Works out when a reply is due, for an office that promises replies within so many working hours.
